// A canvas mailbag, which hangs limp until there's something in it.
pub view Sack(is_full: Bool) {
  <svg viewBox="-32 0 64 84" width="100%" aria-hidden="true">
    <circle cy="6" r="4.5" fill="none" stroke="#dcb567" stroke-width="2"/>
    <g transform="scale({if is_full { 1.0 } else { 0.72 }} 1)">
      <path fill="#c9ae7c" d="M-13 9q13 4 26 0L7 22q25 16 23 48q-1 12-30 12t-30-12q-2-32 23-48z"/>
      <path fill="#0002" d="M7 22q25 16 23 48q-1 12-30 12q30-10 7-60z"/>
      <path fill="none" stroke="#8d7346" d="M-3 25l-8 15M2 25l3 14"/>
      <path fill="#a5302a" d="M-9 19H9v5H-9zM-30 67q30 7 60 0v4q-30 7-60 0z"/>
      <text y="60" text-anchor="middle" font-size="15" font-weight="700" fill="#4a3820">"GPO"</text>
    </g>
  </svg>
}
