.masthead {
  position: relative;
  display: flex;
  flex-wrap: wrap;
  align-items: center;
  gap: 0.6rem 1rem;
  padding: 1rem var(--margin) 1rem calc(var(--margin) + 2.4rem);
  background: var(--belfry);
  color: var(--on-belfry);
}

hgroup {
  margin-right: auto;
}

/* Where one line is too short for everything, the title has the first and the buttons the second. */
@media (width < 97rem) {
  .masthead {
    justify-content: space-between;
    padding-block: 0.75rem;
  }

  hgroup {
    display: flex;
    flex-basis: 100%;
    flex-wrap: wrap;
    align-items: baseline;
    column-gap: 1rem;
  }
}

h1 {
  margin: 0;
  font-size: 1.65rem;
  line-height: 1.15;
}

hgroup p {
  margin: 0.15rem 0 0;
  color: inherit;
  font-size: 0.875rem;
  opacity: 0.75;
}

/* A bell rope, with the striped woollen grip that ringers call a sally. */
.rope {
  position: absolute;
  inset: 0 auto 0 calc(var(--margin) + 7px);
  width: 3px;
  background: #c9b48a;
}

.sally {
  position: absolute;
  inset: 0.9rem -6px auto;
  height: 3.4rem;
  border-radius: 8px;
  background: repeating-linear-gradient(150deg, #d9482b 0 7px, #f7f1e3 7px 14px, #3c82c4 14px 21px);
}

.practices,
.tools {
  display: flex;
  flex-wrap: wrap;
  gap: 0.35rem;
}

.masthead > div > :global(button) {
  border: 1px solid rgb(255 255 255 / 0.22);
  border-radius: 2rem;
  background: none;
  box-shadow: none;
  color: inherit;
}

.masthead > .tools > :global(button) {
  padding-inline: 0.6rem;
  border-color: transparent;
}

.masthead > div > :global(button:hover) {
  background: rgb(255 255 255 / 0.12);
}

.masthead > div > :global(button[aria-pressed="true"]) {
  border-color: transparent;
  background: #ecd9a8;
  color: #261d12;
}
