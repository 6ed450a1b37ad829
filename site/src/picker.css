legend b {
  display: inline-block;
  width: 1.5em;
  margin-right: 0.5em;
  border-radius: 50%;
  background: #fff2;
  line-height: 1.5em;
  text-align: center;
}

.next legend b { background: var(--gold); color: var(--background) }
.choice[aria-pressed="true"] { box-shadow: 0 0 0 2px var(--background), 0 0 0 4px #fff }

.suggested {
  box-shadow: 0 0 0 2px var(--background), 0 0 0 4px var(--gold), 0 0 18px 6px #f3c87788;
}
