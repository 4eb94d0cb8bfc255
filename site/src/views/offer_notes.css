.pencilled {
  display: flex;
  gap: 0.5rem;
  align-items: start;
  padding: 0.2rem 0 0.2rem 0.3rem;
  color: var(--blue-pencil);
  font: italic 0.92rem / 1.25 var(--serif);
}

.pencilled p { flex: 1 }
.pencilled button { flex: none; font-style: normal }

abbr {
  flex: none;
  padding: 0.15rem 0.45rem;
  border: 1.5px solid;
  border-radius: 52% 46% 55% 45%;
  font-weight: 700;
  text-decoration: none;
  rotate: -7deg;
}

.no-offer { padding: 0.3rem; font-size: 0.85rem; line-height: 1.25 }
