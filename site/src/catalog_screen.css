.packets { display: grid; grid-template-columns: repeat(auto-fill, minmax(min(13.5rem, 42vw), 1fr)); gap: clamp(0.75rem, 2vw, 1.25rem); margin: 0; padding: 0; list-style: none }

.packet {
  position: relative; display: flex; flex-direction: column; gap: 0.25rem; margin: 0; padding: 0.7rem;
  border: 1px solid var(--border); border-radius: 0.4rem; background: var(--card); text-align: center;
  box-shadow: 0 1px 2px #3b2f1214; transition: box-shadow 150ms, translate 150ms;
}
.packet:hover, .packet:focus-within { box-shadow: 0 6px 18px #3b2f1226; translate: 0 -2px }
.packet .picture { height: 7.5rem; margin-bottom: 0.5rem; border-radius: 0.25rem 0.25rem 50% 50% / 0.25rem 0.25rem 1.25rem 1.25rem }
.packet h2 { margin: 0; font-size: 1.2rem; line-height: 1.2; overflow-wrap: anywhere }
.packet h2 a { color: inherit; text-decoration: none }
.packet h2 a::after { content: ""; position: absolute; inset: 0 }
.origin { flex: 1; margin: 0 0 0.75rem; color: var(--muted-foreground); font-size: 0.85rem }
.left { display: flex; flex-wrap: wrap; align-items: center; justify-content: space-between; gap: 0.25rem; margin: 0.4rem 0 0; font-weight: 600 }
.gone .picture { filter: grayscale(0.9); opacity: 0.65 }

.filters { margin-bottom: 1.25rem }
.filters input { flex: 1 1 14rem; width: auto; max-width: 24rem }
.filters .segmented { max-width: 100%; overflow-x: auto }

@media (max-width: 30rem) { .left { flex-direction: column } }
