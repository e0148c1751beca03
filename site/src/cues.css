.cue-leader, .cue-alto, .cue-tenor, .cue-bass { color: var(--voice); font-weight: 600; }

@media screen {
  .cues { max-height: max(20rem, 100dvh - 14rem); }
}
