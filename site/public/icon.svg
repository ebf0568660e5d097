<svg xmlns="http://www.w3.org/2000/svg" viewBox="-44 -61 88 88">
  <circle cy="-17" r="44" fill="#0a4257"/>
  <path d="M-24 0L-30-30L-13-16L0-36L13-16L30-30L24 0Z" fill="#ffc933"/>
</svg>
