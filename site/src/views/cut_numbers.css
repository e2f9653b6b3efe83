.tag { fill: #3a2012; }
.tag-number { fill: #fff; font-size: 22px; font-weight: 700; text-anchor: middle; }
