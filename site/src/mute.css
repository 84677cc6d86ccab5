.mute { position: absolute; inset: 12px 12px auto auto; }

@container (width < 520px) or (height < 400px) {
  .mute { inset: 8px 8px auto auto; }
}
