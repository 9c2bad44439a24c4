.save-failure {
  display: flex;
  align-items: center;
  justify-content: space-between;
  gap: 0.6rem;
  width: 100%;
  color: #a52d24;
  font-size: 0.875rem;
  font-weight: 700;
  line-height: 1.3;
}

.save-failure button { flex: none; }

.floating {
  position: fixed;
  inset: auto 1rem 1rem;
  z-index: 1;
  width: fit-content;
  margin-inline: auto;
  padding: 0.4rem 0.4rem 0.4rem 1rem;
  border-radius: 14px;
  background: var(--cream);
  box-shadow: 0 6px 24px #10262f60;
}
