<svg xmlns="http://www.w3.org/2000/svg" viewBox="-6 -6 60 60"><rect x="-6" y="-6" width="60" height="60" rx="12" fill="#0b4a34"/><path fill="#f6d365" d="M15 44v-9L7 25c-2-3 2-6 5-3l4 4V10c0-3.5 5-3.5 5 0v9h1V6c0-3.5 5-3.5 5 0v13h1V8c0-3.5 5-3.5 5 0v12h1v-7c0-3 4.5-3 4.5 0v15c0 3-1.5 5-2.5 7v9z"/></svg>
