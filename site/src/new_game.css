fieldset { display: grid; grid-template-columns: repeat(3, 1fr); gap: 6px }
fieldset:disabled { opacity: 0.45 }

.choice {
  display: flex;
  flex-direction: column;
  align-items: center;
  gap: 2px;
  padding: 10px 4px 8px;
  border: 1.5px solid var(--edge);
  border-radius: var(--radius);
  background: white;
  text-align: center;
}
.choice:has(:checked) { border-color: var(--primary); box-shadow: 0 0 0 1px var(--primary) }
