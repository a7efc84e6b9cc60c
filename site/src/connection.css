.outage .alert { margin: 1rem 1rem 0 }
