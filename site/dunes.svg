<svg xmlns="http://www.w3.org/2000/svg" viewBox="0 0 1200 200">
  <circle cx="1010" cy="112" r="62" fill="#eaa94b" opacity=".55"/>
  <path d="M0 185C200 165 380 190 600 172S880 118 1010 132s140 14 190 4v64H0z" fill="#d98a4e" opacity=".45"/>
  <path d="M0 194c240-16 420 4 640-8s330-30 560-20v34H0z" fill="#b5562a"/>
  <g fill="#7d3a1c">
    <path d="M1086 167l3-38-24-27 3-1 22 22 3-24h3l-1 26 25-23 3 1-28 30 1 34z"/>
    <path d="M1030 101c4-9 20-10 30-12 10-9 44-10 60-3 16 0 32 5 36 14-30 6-96 7-126 1z"/>
    <path d="M905 173l1-24-2-12 18-9 13-31 1-5 2 1v3l8 6-1 3-7-1-8 37-1 9 2 22h-3l-4-21-13 2-1 6-2 14z"/>
  </g>
</svg>
