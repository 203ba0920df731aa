blockquote { margin: 0; padding: 0; border: 0; color: var(--ink); font-size: 1.06rem; font-style: italic; line-height: 1.4 }
blockquote p { margin: 0 0 10px }
blockquote footer { display: flex; align-items: center; justify-content: end; gap: 8px; margin-bottom: 10px }
.hint { margin-top: auto; font-weight: bold }

ul { margin: 0; padding: 0; list-style: none }
.letters li { display: flex; align-items: center; gap: 10px; margin: 0; padding: 5px 0; line-height: 1.25 }
.letters p { margin: 0 }
.mark { display: flex; flex: none; justify-content: center; width: 56px; padding: 0 }
.rumors li { margin: 0; padding: 3px 0; color: var(--faded-ink); font-size: 0.9rem; line-height: 1.25 }
details h3 { margin-top: 10px }
