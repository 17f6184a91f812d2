<svg xmlns="http://www.w3.org/2000/svg" viewBox="0 0 420 64" width="420" height="64" fill="none" stroke="#8d867a" stroke-width="1" stroke-linejoin="round">
  <!-- Two houses under one roof. -->
  <path d="M12 64V30h84v34M8 30l12-14h68l12 14zM54 30v34M49 16V8h10v8M40 64V48h9v16M59 64V48h9v16M19 48h13v9H19zM76 48h13v9H76zM19 35h9v8h-9zM39 35h9v8h-9zM60 35h9v8h-9zM80 35h9v8h-9z"/>
  <!-- A tree. -->
  <path d="M127 64V38m0 12l-7-7m7 3l6-6M117 47a10 10 0 0 1-6-17a11 11 0 0 1 12-13a11 11 0 0 1 19 8a11 11 0 0 1-5 22"/>
  <!-- A warehouse. -->
  <path d="M158 64V22l25-18l25 18v42M175 64V50a8 8 0 0 1 16 0v14M165 27h9v10h-9zM192 27h9v10h-9zM179 15h8v8h-8z"/>
  <!-- A shop. -->
  <path d="M208 28h62v36M208 24h64v4M212 44h54l3 6h-60zM223 44l-1 6M234 44v6M245 44v6M255 44l1 6M215 53h30v8h-30zM252 64V53h10v11M217 32h9v8h-9zM235 32h9v8h-9zM253 32h9v8h-9z"/>
  <!-- A lamp, a cottage and a fence. -->
  <path d="M288 64V34q0-5 7-5m-3 0h7l-1 4h-5z"/>
  <path d="M312 64V42h60v22M308 42l13-16h42l13 16zM353 26v-7h7v7M337 64V49h10v15M319 48h11v9h-11zM354 48h11v9h-11zM372 57h38M379 64V54M387 64V54M395 64V54M403 64V54"/>
</svg>
