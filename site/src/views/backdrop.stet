// The game's victory screen, which the particles are drawn over.

const star = "0,-20 6,-8 19,-6 10,3 12,17 0,10 -12,17 -10,3 -19,-6 -6,-8"

pub view Backdrop() {
  <svg class="backdrop" viewBox="0 0 640 360" aria-hidden="true">
    <g transform="translate(320 128)">
      <path d="M-160 -12h50v50h-50l16-25zM160 -12h-50v50h50l-16-25z" fill="#8c1f52"/>
      <path d="M-124 -26q124-16 248 0v52q-124-16-248 0z" fill="#d6336c"/>
      <text y="5" text-anchor="middle">"VICTORY!"</text>
      <g fill="#ffc83d" stroke="#ffe9a3" stroke-width="3" stroke-linejoin="round">
        <polygon points={star} transform="translate(-54 -56) rotate(-14)"/>
        <polygon points={star} transform="translate(0 -68) scale(1.3)"/>
        <polygon points={star} transform="translate(54 -56) rotate(14)"/>
      </g>
    </g>
    <g transform="translate(320 284)">
      <ellipse cy="46" rx="78" ry="9" fill="rgb(0 0 0 / 0.35)"/>
      <path d="M-46 0l-6-36q52-16 104 0l-6 36z" fill="#4a2410" stroke="#b8801f" stroke-width="4"/>
      <ellipse rx="43" ry="11" fill="#ffd75e"/>
      <rect
        x="-50"
        width="100"
        height="44"
        rx="4"
        fill="#7d3f1a"
        stroke="#d99a26"
        stroke-width="4"
      />
      <path d="M-28 0v44M28 0v44" stroke="#d99a26" stroke-width="6"/>
      <rect x="-8" y="2" width="16" height="20" rx="4" fill="#ffd75e"/>
      <circle cy="12" r="3" fill="#4a2410"/>
    </g>
  </svg>
}
