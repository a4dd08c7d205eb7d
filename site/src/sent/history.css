.bulletin { --gap: 0.2rem; }
h2 { margin: 0; font-size: 1rem; }
h2 small { font-weight: 400; }
