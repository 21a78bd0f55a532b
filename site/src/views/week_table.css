dl { display: flex; gap: 4px clamp(16px, 4vw, 48px); margin: 0 }
dd { margin: 0; font-size: clamp(17px, 1.55vw, 24px); font-weight: 650; letter-spacing: -0.02em }

.weeks { max-width: 640px; margin-top: 6px }
