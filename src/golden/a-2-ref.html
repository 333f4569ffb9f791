<!DOCTYPE html>
<meta charset="utf-8">
<title>Reference for a-2</title>
<style>html { overflow: hidden; background: white } body { margin: 0 }</style>
<div style="position: relative; width: 100px; height: 30px; margin: 28px 0 0 8px; background: #dddddd">
  <div style="position: absolute; left: 0px; top: -20px; width: 20px; height: 50px; background: #0072b2"></div>
  <div style="position: absolute; left: 40px; top: -15px; width: 20px; height: 40px; background: #cc79a7"></div>
  <div style="position: absolute; left: 80px; top: -20px; width: 20px; height: 50px; background: #56b4e9"></div>
</div>
