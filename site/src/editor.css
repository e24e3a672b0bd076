.editor {
  width: min(50rem, 100% - 1rem);
  max-width: none;
  padding: clamp(0.75rem, 3vw, 1.5rem);
  padding-bottom: 0;
}

form { display: flex; flex-direction: column; gap: 0.6rem; max-width: none; }
header { display: flex; flex-wrap: wrap; gap: 0.5rem 1rem; align-items: center; }
h2 { flex: 1 1 12rem; font-size: 1.5rem; }
label { flex: 1 1 12rem; font-size: 0.85rem; }
p { margin: 0; font-size: 0.95rem; }
p:empty { margin-top: -0.6rem; }
input { font-size: 1rem; line-height: 1.85; }

footer {
  position: sticky;
  bottom: 0;
  display: flex;
  flex-wrap: wrap;
  gap: 0.5rem;
  align-items: center;
  justify-content: end;
  margin: 0;
  padding: 0.75rem 0;
  background: var(--popover);
}

.aside { margin-inline-end: auto; font-size: 0.85rem; }
