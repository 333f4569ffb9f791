<!DOCTYPE html>
<meta charset="utf-8">
<title>CSS flexible layout, flex-direction: a-1</title>
<link rel="help" href="https://www.w3.org/TR/css-flexbox-1/#layout-algorithm">
<link rel="match" href="./a-1-ref.html">
<style>html { overflow: hidden; background: white } body { margin: 0 }</style>
<div style="display: flex; flex-flow: row-reverse nowrap; direction: ltr; gap: 5px; width: 100px; margin: 8px 0 0 33px; background: #dddddd">
  <div style="flex: 2 3 90px; min-width: 70px; max-width: none; height: 40px; background: #0072b2"></div>
  <div style="flex: 0 0 60px; min-width: 0px; max-width: 50px; height: 40px; background: #cc79a7"></div>
</div>
