@import "stet/look";

@palette { color: #f0a830 }

canvas { position: fixed; inset: 0; width: 100%; height: 100%; }
