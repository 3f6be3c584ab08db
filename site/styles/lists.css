/* Rewards and finders */
.rewards > :not(hgroup) { margin-block: 1.25rem 0 }
.rewards .stats { display: flex; flex-wrap: wrap }
.rewards .stats > div { flex: 1 0 7rem; min-width: max-content }
/* Names and titles give way, so that they never push an amount out of sight. */
.data-table td.wrap { overflow-wrap: anywhere }
.data-table td:has(> .finder) { min-width: 0 }
.finder { display: flex; gap: 0.6rem; align-items: center }
.other-party { display: grid }
.payment-buttons { display: flex; gap: 0.25rem; justify-content: end }

/* News */
.bell { position: relative; display: grid }
.bell .count {
  position: absolute;
  inset: -0.5rem -0.35rem auto auto;
  min-width: 1rem;
  padding-inline: 0.2rem;
  border-radius: 1rem;
  background: var(--primary);
  color: var(--primary-foreground);
  font-size: 0.68rem;
  line-height: 1rem;
  text-align: center;
}
.news { display: grid; gap: 0.5rem; padding: 0; list-style: none }
.news li {
  position: relative;
  display: flex;
  gap: 0.75rem;
  align-items: center;
  margin: 0;
  padding: 0.75rem 1rem;
  border: 1px solid var(--border);
  border-radius: var(--radius);
  background: var(--card);
  overflow-wrap: anywhere;
}
.news li:is(.new, :hover) { border-color: var(--string) }
.news div { display: grid; flex: 1 }
.news a { color: inherit; font-weight: 600; text-decoration: none }
.news a::after { content: ""; position: absolute; inset: 0 }
