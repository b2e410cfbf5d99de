<svg xmlns="http://www.w3.org/2000/svg" viewBox="0 0 32 32"><rect width="32" height="32" rx="7" fill="#0b6fc2"/><path d="M5 22C14 2 24 4 25 22" fill="none" stroke="#fff" stroke-width="3" stroke-linecap="round"/><circle cx="25" cy="24" r="4" fill="#ffc93c"/></svg>
