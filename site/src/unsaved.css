p[role="alert"] { font-size: clamp(11px, min(2.3dvh, 3.4vw), 16px); font-weight: bold; line-height: 1.2; }
