<svg xmlns="http://www.w3.org/2000/svg" viewBox="0 0 32 32"><circle cx="16" cy="16" r="15" fill="#f5b83d"/><path d="M16 1a15 15 0 0 1 0 30c7-8 7-22 0-30z" fill="#1b2a55"/></svg>
