.notebook {
  grid-area: 2 / 2 / 5 / 3;
  display: flex;
  flex-direction: column;
  max-height: max(28rem, 100dvh - 4.8rem);
}

.leaf { min-height: 0; padding: 0.4rem 0 0; overflow-y: auto; scrollbar-width: thin; }
.cards { display: grid; grid-template-columns: repeat(auto-fill, minmax(18rem, 1fr)); gap: 0.35rem; }

@media (max-width: 60rem) {
  .notebook { max-height: none; }
}
