.page-head {
  position: relative;
  margin-bottom: -1px;
  padding-bottom: 0.8rem;
  border-bottom: 3px double var(--ink);
  text-align: center;
  overflow-wrap: anywhere;
}

h2 { font-size: 1.9rem; font-weight: 400; line-height: 1.25 }
