.standing { display: flex; flex-wrap: wrap; justify-content: space-between; gap: 2px 12px }
progress { width: 100% }
