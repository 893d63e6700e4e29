.face { fill: #8a3c0c; }
.cut { fill: #fff0a0; }
