<svg xmlns="http://www.w3.org/2000/svg" viewBox="0 0 420 300" stroke="#fff" stroke-linecap="round">
  <path stroke-width="1.4" opacity=".4" d="M358 4h0M373 285h0M82 260h0M213 81h0M113 155h0M250 262h0M37 195h0M89 86h0M134 266h0M203 278h0M352 158h0M208 171h0M90 201h0M34 219h0M17 145h0M349 12h0M158 81h0M46 83h0M62 10h0M121 121h0M286 7h0M247 275h0"/>
  <path stroke-width="2.2" opacity=".7" d="M97 234h0M377 197h0M175 91h0M274 99h0M57 246h0M320 185h0"/>
</svg>
