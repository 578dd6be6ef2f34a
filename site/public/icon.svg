<svg xmlns="http://www.w3.org/2000/svg" viewBox="0 0 32 32"><rect width="32" height="32" rx="7" fill="#08061a"/><path d="M10 24V8l12 16V8" fill="none" stroke="#ff4fa3" stroke-width="4" stroke-linecap="round" stroke-linejoin="round"/></svg>
