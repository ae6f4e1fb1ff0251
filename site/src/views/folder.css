.folder :global([role="tablist"]) { gap: 3px; margin: 0; padding: 0; border: 0; box-shadow: none }

.folder :global([role="tab"]) {
  min-height: 34px;
  margin: 0;
  padding: 6px 11px;
  font-size: 13px;
  border: 0;
  border-radius: 9px 9px 0 0;
  font-weight: 700;
  color: #3d3421;
  background: #bda872;
  box-shadow: inset 0 -5px 5px -4px #0006;
}

.folder :global([role="tab"][aria-selected="true"]) { color: var(--ink); background: var(--manila); box-shadow: none }

.folder :global([role="tabpanel"]) {
  margin: 0;
  padding: 12px;
  border-radius: 0 6px 6px;
  background: var(--manila);
}

@media (width < 340px) {
  .folder :global([role="tab"]) { padding-inline: 8px }
}
