<style>
  body { margin: 2rem; font: 15px/1.5 system-ui, sans-serif; color: #222; background: #f6f6f4 }
  table { border-collapse: collapse }
  th, td { padding: 0.2rem 1.5rem 0.2rem 0; text-align: left; vertical-align: top }
  .summary tr { border-bottom: 1px solid #ccc }
  nav { margin: 1.5rem 0 }
  nav a { margin-left: 1rem }
  h2 { margin: 2rem 0 0; font: bold 1rem monospace }
  section p { margin: 0; color: #555 }
  iframe { display: block; border: 1px solid #bbb }
</style>
