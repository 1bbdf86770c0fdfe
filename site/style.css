@import "stet/look";

@palette { color: #1d5f8a; gray: warm; buttons: ink }

:root {
  --radius: 6px;
  --desk: light-dark(#ebe7df, #090808);
  --tape: #ffd23f;
  --on-tape: #231f18;
  --lift: 0 1px 2px rgb(0 0 0 / 12%), 0 6px 18px rgb(0 0 0 / 6%);

  /* The drawings share these. */
  --wall: light-dark(#38342e, #8c867c);
  --floor: light-dark(#faf8f3, #262421);
  --paper: #9aa5b1;
  --view: rgb(50 140 210 / 20%);
  --wrong: rgb(225 50 40 / 25%);
  --photographer: light-dark(#3f6f5a, #6aa58a);
  --jacket: #b5533c;
  --trousers: #46506a;
  --skin: #d9a37e;
  --hair: #43302a;
}

@page { margin: 10mm }

@media print {
  :root { font-size: 13px }
  :root, body { background: white }
}
