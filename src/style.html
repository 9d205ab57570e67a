<style>
  body { font: 16px/1.5 system-ui, sans-serif; color: #1c2330; max-width: 72rem; margin: 0 auto; padding: 0 1rem 3rem; }
  header { display: flex; justify-content: space-between; align-items: center; padding: .75rem 0; border-bottom: 1px solid #d5d9e0; }
  header a { font-weight: 600; color: inherit; text-decoration: none; }
  label { display: block; margin: .6rem 0; }
  input, textarea { display: block; font: inherit; }
  button { font: inherit; padding: .25rem .9rem; }
  table { border-collapse: collapse; width: 100%; font-variant-numeric: tabular-nums; }
  th, td { text-align: left; vertical-align: top; padding: .4rem .6rem; border-bottom: 1px solid #e3e6eb; }
  td ul { margin: 0; padding: 0; list-style: none; }
  small { display: block; color: #566074; }
  .over { background: #fdecea; }
  .bad { color: #a3150b; font-weight: 600; }
  .good { color: #17692f; font-weight: 600; }
</style>
