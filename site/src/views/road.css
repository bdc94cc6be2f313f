.scene { display: flex; align-items: center; gap: 0.375rem }

.road {
  display: grid;
  flex: 1;
  gap: 2px;
  min-width: 0;
  overflow: hidden;
  border-block: 6px solid light-dark(#dfe9f5, #93a5bd);
  border-radius: 8px;
  background: #e5b53a;
}

.carriageway { display: block; width: 100%; background: #1b2638 }
.homeward { rotate: 180deg }
.marking { stroke: white; stroke-dasharray: 10 14; opacity: 0.7 }

.plow { overflow: visible; transition: opacity 0.3s }
.away { opacity: 0.3 }

.shed { flex: none; width: 2.8rem }
.shed text { fill: var(--muted-foreground); font-size: 11px }
.door { fill: #262d39; transition: fill 0.3s }
.busy .door { fill: var(--plow-orange) }
.busy text { fill: var(--caution); font-weight: 700 }

.buried {
  display: grid;
  place-items: center;
  margin: 0;
  padding-inline: 1rem;
  border-radius: 8px;
  background:
    radial-gradient(60% 60% at 50% 110%, white 98%, transparent) 0 0 / 190px 100%,
    radial-gradient(60% 80% at 50% 110%, #eef4fc 98%, transparent) 70px 0 / 270px 100%,
    #dbe6f4;
  box-shadow: inset 0 0 0 1px #cddaeb;
  color: var(--night);
  font-weight: 600;
  text-align: center;
}
