.queues { display: none; }

/* An upright screen has room for them in the sky, above the top row of cows. */
@media (orientation: portrait) {
  .queues {
    position: absolute;
    inset: 2px 2px auto;
    display: flex;
    justify-content: center;
    gap: 4px;
  }
}

.queue {
  flex: 0 1 180px;
  padding: 1px 2px;
  border: 1px solid #6b4526;
  border-radius: 4px;
  background: #f6e7c1;
  font-size: 12.5px;
  line-height: 15px;
  text-align: center;
  white-space: nowrap;
}

p { margin: 0; }
em { color: #8f3a1f; }
i { color: var(--faded-ink); }
.line { display: flex; align-items: center; justify-content: center; gap: 4px; height: 19px; }
ol { display: flex; gap: 2px; margin: 0; padding: 0; list-style: none; }

li {
  width: 21px;
  margin: 0;
  border-radius: 10px;
  background: var(--farm);
  color: var(--on-farm);
  font-size: 14px;
  font-weight: 700;
  line-height: 18px;
}
