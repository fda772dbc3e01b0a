@import "stet/look";

@palette { color: #d2a548 }

.stage { display: block; width: 960px; height: 330px; background: #1d1a33 }
