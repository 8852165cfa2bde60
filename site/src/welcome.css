.welcome { display: grid; grid-template-columns: repeat(auto-fit, minmax(min(24rem, 100%), 1fr)); min-height: 100dvh }
.door { display: grid; align-content: center; padding: 2rem 1rem }

.pitch {
  display: grid;
  gap: 1.25rem;
  align-content: center;
  padding: clamp(1.5rem, 6vw, 5rem);
  background: linear-gradient(160deg, var(--night) 35%, #3d3790);
  color: #dddcf7;
}
.moon { width: 3rem; height: 3rem; color: var(--lamp); filter: drop-shadow(0 0 1rem var(--lamp)) }
h1 { margin: 0; color: white; font-size: clamp(2rem, 4vw, 3.25rem); line-height: 1.1 }
.pitch > p { margin: 0; font-size: 1.2rem }
ol { display: grid; gap: .5rem; margin: 0; padding-left: 1.25rem; font-size: 1rem }
b { color: white }
li::marker { color: var(--lamp); font-weight: 700 }
small { color: inherit }
