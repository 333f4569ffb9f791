<!DOCTYPE html>
<meta charset="utf-8">
<title>Reference for a-1</title>
<style>html { overflow: hidden; background: white } body { margin: 0 }</style>
<div style="position: relative; width: 100px; height: 40px; margin: 8px 0 0 33px; background: #dddddd">
  <div style="position: absolute; left: 30px; top: 0px; width: 70px; height: 40px; background: #0072b2"></div>
  <div style="position: absolute; left: -25px; top: 0px; width: 50px; height: 40px; background: #cc79a7"></div>
</div>
