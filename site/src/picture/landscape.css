.landscape { width: 100%; height: 100%; }

.far { fill: light-dark(#ecd3ab, #6b4f6b); }
.middle { fill: light-dark(#e4c38c, #54425f); }
.near { fill: light-dark(#dbb474, #41364f); }
.leaves { fill: light-dark(#a9a56c, #2f2d45); }

.trunk, .grass { fill: none; stroke-linecap: round; }
.trunk { stroke: light-dark(#9c8156, #2a2539); stroke-width: 9; }
.grass { stroke: light-dark(#a98a45, #2a2539); stroke-width: 3; }
