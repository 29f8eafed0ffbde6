.land { fill: light-dark(#edf0dc, #1f2a22); }
.moor { fill: light-dark(#e4e4cf, #272c26); }
.meadow { fill: light-dark(#e0ebcd, #1f3023); }
.sea { fill: light-dark(#c3dfe6, #1a3442); stroke: light-dark(#f4ecd0, #37392d); stroke-width: 7; }
.river { fill: none; stroke: light-dark(#c3dfe6, #1a3442); stroke-width: 8; }
.wave { fill: none; stroke: light-dark(#fff, #37586a); stroke-width: 2; stroke-linecap: round; }
.peak { fill: light-dark(#cdcdb4, #353b33); }
.tree { fill: light-dark(#bbd3a2, #2d4732); }
.trunk { stroke: light-dark(#b5a98b, #3d3a2e); stroke-width: 2.5; }
