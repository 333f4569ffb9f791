<!DOCTYPE html>
<meta charset="utf-8">
<title>CSS flexible layout, flex-wrap: a-2</title>
<link rel="help" href="https://www.w3.org/TR/css-flexbox-1/#layout-algorithm">
<link rel="match" href="./a-2-ref.html">
<style>html { overflow: hidden; background: white } body { margin: 0 }</style>
<div style="display: flex; flex-flow: row wrap; direction: ltr; gap: 10px; width: 100px; height: 30px; justify-content: space-between; align-content: flex-end; align-items: center; margin: 28px 0 0 8px; background: #dddddd">
  <div style="flex: 0 1 20px; min-width: 0px; max-width: none; height: 50px; background: #0072b2"></div>
  <div style="flex: 0 1 20px; min-width: 0px; max-width: none; height: 40px; background: #cc79a7"></div>
  <div style="flex: 0 1 20px; min-width: 0px; max-width: none; height: auto; align-self: stretch; background: #56b4e9"></div>
</div>
