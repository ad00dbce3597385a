#verdict {
  padding: 1.4rem;
  scroll-margin-top: 6rem;
  border-color: var(--push);
  outline: none;
  background: linear-gradient(110deg, #12463c, var(--card) 70%);
}

#verdict h2 { font-size: 1.5rem; }
