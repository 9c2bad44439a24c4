.almanac { width: 48rem; max-width: 96vw; }

h2 { font-size: 1.3rem; }

.progress { margin-left: auto; }
.celebration { flex-basis: 100%; padding: 0.3rem 0.6rem; border-radius: 8px; background: var(--gold); }

.review {
  display: grid;
  grid-template-columns: repeat(auto-fill, minmax(max(11.5rem, 30%), 1fr));
  gap: 0.6rem;
  width: 100%;
  margin: 0;
  padding: 0;
}

.review li { display: grid; align-content: start; margin: 0; padding-left: 0.5rem; border-left: 4px solid; }
.review em { font-style: normal; font-weight: 700; }
.review small { color: #3d5560; line-height: 1.3; }

/* On a phone, the whole review fits under the picture. */
@media (max-width: 48rem) {
  h2:has(+ .progress) { font-size: 1.1rem; }
  .progress { margin-left: 0; }
  .review { gap: 0.3rem 0.6rem; line-height: 1.25; }
}
