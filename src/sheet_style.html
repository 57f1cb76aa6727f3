<style>
  body { font: 11pt sans-serif; max-width: 50em; margin: 2em auto; }
  h2 { font-size: 13pt; margin: 1.5em 0 0.3em; break-after: avoid; }
  table { width: 100%; table-layout: fixed; border-collapse: collapse; }
  tr { break-inside: avoid; }
  th, td { padding: 0.25em 0.5em; border-bottom: 1px solid #bbb; text-align: left; overflow-wrap: anywhere; }
  th:nth-child(1) { width: 1em; }
  th:nth-child(3) { width: 4em; }
</style>
