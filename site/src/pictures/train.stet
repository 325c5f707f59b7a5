// The engine and the mail van, heading east.
pub view Train() {
  <svg viewBox="0 0 64 26" width="54" role="img" aria-label="The train's next station">
    <path fill="#c8473c" d="M1 8h26v13H1z"/>
    <path fill="#dcb567" d="M0 6h28v2H0zM30 4h12v6h12V3h5v7q4 5 0 11H30z"/>
    <path fill="#1d2e2a" d="M33 7h6v6h-6zM10 11h8v10h-8z"/>
    for x in [6, 22, 36, 46, 56] {
      <circle cx={x} cy="22" r="3.5" fill="#f6ecd4" stroke="#1d2e2a"/>
    }
  </svg>
}
