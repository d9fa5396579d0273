<svg xmlns="http://www.w3.org/2000/svg" viewBox="0 0 32 32"><rect width="32" height="32" rx="7" fill="#c44e06"/><path fill="#fff" d="M4 7h24v5H4zM8.5 12h3v7H14v7H6v-7h2.5zM20.5 12h3v7H26v7h-8v-7h2.5z"/></svg>
