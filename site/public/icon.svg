<svg xmlns="http://www.w3.org/2000/svg" viewBox="-16 -16 32 32">
  <circle r="12" fill="#f2b52b" stroke="#f2b52b" stroke-width="6.5" stroke-linecap="round" stroke-dasharray="0 5.8"/>
  <circle r="8.5" fill="#3a1f0a"/>
</svg>
