div {
  position: absolute;
  inset: 18px 0 auto;
  width: fit-content;
  max-width: min(86%, 620px);
  margin: 0 auto;
  padding: 10px 20px;
  border-radius: 12px;
  background: #f6ecd6f2;
  box-shadow: 0 4px 18px #0006;
  color: #33261a;
  font: 18px/1.3 var(--font-heading);
  text-align: center;
  pointer-events: none;
}

.blank { opacity: 0 }
p { text-wrap: balance }
.advice { font-style: italic; color: #7a4410 }

/* In a narrow window the card would hide the picture, so it goes below. */
@media (max-width: 640px) {
  div {
    position: static;
    display: grid;
    align-content: center;
    width: auto;
    max-width: none;
    min-height: 72px;
    margin-top: 6px;
    padding: 6px 10px;
    box-shadow: none;
    font-size: 15px;
  }

  .blank { opacity: 0.06 }
}
