<svg xmlns="http://www.w3.org/2000/svg" viewBox="0 0 100 100"><path d="M35 6h30l-7 11v11c14 7 20 18 18 30-2 14-11 22-16 28l6 8H34l6-8c-5-6-14-14-16-28-2-12 4-23 18-30V17z" fill="#f4f6fb" stroke="#2f58a8" stroke-width="6"/><path d="M27 46q23 8 46 0M28 64q22 8 44 0" fill="none" stroke="#2f58a8" stroke-width="6"/></svg>
