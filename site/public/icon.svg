<svg xmlns="http://www.w3.org/2000/svg" viewBox="0 0 32 32"><path d="M11 9V5h10v4" fill="none" stroke="#4a2a14" stroke-width="2.5"/><rect x="2" y="9" width="28" height="19" rx="3" fill="#9a5c2e"/><path d="M8 9v19M24 9v19" stroke="#4a2a14" stroke-width="2.5"/><path d="m12 15 8-1 1 7-8 1z" fill="#f6ecd2"/></svg>
