.backdrop {
  background:
    radial-gradient(circle at 50% 42%, transparent 8%, #120b2e 78%),
    repeating-conic-gradient(at 50% 42%, #33206e 0 10deg, #261858 0 20deg);
}

text { font-size: 36px; font-weight: 900; letter-spacing: 2px; fill: #fff6e0; }
