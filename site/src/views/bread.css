.crust { --dark: #8a4516; --pale: #f3bd62; }
.bread-braid { --dark: #7a3410; --pale: #f2b04e; }
.bread-crescent { --dark: #a04f12; --pale: #ffd277; }
.bread-wheat_ear { --dark: #9a5a1e; --pale: #f8d38c; }
.bread-pretzel { --dark: #4e1f0a; --pale: #c97430; }
.bread-country { --dark: #5d3016; --pale: #d39a5c; }

.coat { fill: color-mix(in oklch, var(--pale) calc(var(--rise) * 100%), var(--dark)); }
.slash { fill: #eec78a; stroke: var(--dark); stroke-width: 3; stroke-opacity: 0.55; stroke-linejoin: round; }
.slash-floor { fill: #fbe8bf; }
.shadow { fill: #3a1d08; opacity: 0.28; translate: 3px 7px; }

.sprinkles { stroke: #fff8ea; stroke-width: 2; stroke-opacity: 0.5; stroke-linecap: round; }
.bread-braid .sprinkles { stroke: #2c2630; stroke-width: 2.6; stroke-opacity: 0.85; }
.bread-ring .sprinkles { stroke: #fdeec8; stroke-width: 3.2; stroke-opacity: 0.95; }
.bread-crescent .sprinkles { stroke-opacity: 0.3; }
.bread-pretzel .sprinkles { stroke-width: 4.5; stroke-opacity: 0.95; stroke-linecap: square; }
.crumb { stroke: #fff3d4; stroke-width: 11; }
.cut { stroke: #47291a; stroke-width: 2.5; }
