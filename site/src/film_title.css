.film-title { display: inline-flex; align-items: center; gap: 0.4rem; margin-top: 0.3rem; justify-self: start; white-space: normal; text-align: start; text-decoration: none }
