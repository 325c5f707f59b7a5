<svg xmlns="http://www.w3.org/2000/svg" viewBox="0 0 32 32"><rect x="1" y="6" width="30" height="21" rx="2" fill="#f6ecd4" stroke="#2f2620" stroke-width="1.5"/><path d="M2 7l14 11L30 7" fill="none" stroke="#2f2620" stroke-width="1.5"/><circle cx="16" cy="18" r="4" fill="#a5302a"/></svg>
