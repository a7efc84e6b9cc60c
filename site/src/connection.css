/* It stays just under the top bar. */
.outage { position: sticky; top: 3.25rem; z-index: 10; display: block; border-radius: 0; padding-block: 0.5rem }
.outage p { max-width: none; margin: 0 }
