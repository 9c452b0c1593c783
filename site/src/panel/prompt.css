.prompt {
  position: absolute;
  inset: 1rem 1rem auto;
  width: fit-content;
  margin: 0 auto;
  padding: 0.55rem 1.3rem;
  border-radius: 1.4rem;
  background: var(--paper);
  box-shadow: 0 2px 10px #3b2a1e33;
  font: 1.15rem/1.35 var(--font-heading);
  text-align: center;
}

/* A low window has little sky, and the words mustn't cover the top row of cows. */
@media (max-height: 560px) {
  .prompt { inset: 0.25rem 0.25rem auto; padding: 0.2rem 0.7rem; font-size: 0.85rem; }
}

/* Its height is fixed here, so that nothing moves under a finger when the words change. */
@media (orientation: portrait) {
  .prompt {
    position: static;
    display: grid;
    place-content: center;
    width: auto;
    height: var(--prompt-height);
    padding: 0 0.75rem;
    border-radius: 0;
    background: var(--paper-dark);
    box-shadow: none;
    font-size: 1rem;
  }
}
