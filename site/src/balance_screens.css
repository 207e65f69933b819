.track { position: relative; width: clamp(7rem, 100vw - 43rem, min(26vw, 24rem)); height: 1.75rem; background: linear-gradient(var(--muted-foreground) 0 0) center / 1px 100% no-repeat }
.bar { position: absolute; inset-block: 0.375rem }
.behind { right: 50%; border-radius: 0.25rem 0 0 0.25rem; background: #e2703f }
.ahead { left: 50%; border-radius: 0 0.25rem 0.25rem 0; background: #35a065 }
