.homecoming {
  position: absolute;
  inset: 17% 1rem auto;
  display: grid;
  gap: 0.7rem;
  width: fit-content;
  margin: 0 auto;
  padding: 1.4rem 2rem;
  border-radius: 1rem;
  outline: 1px solid var(--rule);
  outline-offset: -7px;
  background: var(--paper);
  box-shadow: 0 10px 40px #3b2a1e55;
  text-align: center;
  animation: rise 400ms ease-out;
}

h2 { margin: 0; font: 700 1.8rem/1.1 var(--font-heading); }
p { margin: 0; }
.rating { font-size: 3.4rem; line-height: 0; }
.choices { display: flex; flex-wrap: wrap; justify-content: center; gap: 0.6rem; }

.leaves { position: absolute; inset: 0; overflow: hidden; pointer-events: none; }

i {
  position: absolute;
  top: -2rem;
  width: 1rem;
  height: 1rem;
  border-radius: 0 80%;
  background: #e3b043;
  animation: fall linear;
}

i:nth-child(3n) { background: #c73a2e; }
i:nth-child(3n + 1) { background: #d47f3d; }

@media (max-width: 600px), (max-height: 500px) {
  .homecoming { top: 0.5rem; gap: 0.4rem; padding: 0.9rem 1.2rem; font-size: 0.875rem; }
  h2 { font-size: 1.3rem; }
  .rating { font-size: 2rem; }
}

@keyframes rise {
  from { opacity: 0; translate: 0 1rem; }
}

@keyframes fall {
  50% { translate: 3rem 52dvh; }
  to { translate: -2rem 106dvh; rotate: 600deg; }
}
