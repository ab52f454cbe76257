<svg xmlns="http://www.w3.org/2000/svg" viewBox="0 0 32 32"><rect width="32" height="32" rx="5" fill="#c8321e"/><path d="M4 16Q16 3 28 16Q16 29 4 16Z" fill="#fffefb"/><circle cx="13" cy="16" r="5" fill="#1b1a1f"/><circle cx="11.5" cy="14" r="1.5" fill="#fffefb"/></svg>
