.film-title { display: inline-flex; align-items: center; gap: 0.4rem; justify-self: start; white-space: normal; text-align: start; text-decoration: none }
