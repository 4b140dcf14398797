<svg xmlns="http://www.w3.org/2000/svg" viewBox="0 0 32 32"><rect width="32" height="32" rx="7" fill="#b8431f"/><path d="M6 16h20a10 10 0 0 1-20 0z" fill="#fff"/><path d="M12.5 5c-2 3 2 4 0 7m7-7c-2 3 2 4 0 7" fill="none" stroke="#fff" stroke-width="2" stroke-linecap="round"/></svg>
