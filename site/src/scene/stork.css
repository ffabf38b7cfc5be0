.moved { fill: none; animation: settle 0.9s }
.lining { animation: settle 1.2s }
.stork { animation: land 1.2s 1.5s ease-out backwards }
.beak { transform-origin: -22px -95px; animation: clatter 0.12s 2.8s 18 alternate }

.circling { transform: translate(130px, 84px); animation: cross 36s -9s linear infinite; transition: opacity 0.6s }
.circling.gone { opacity: 0 }
.wing { animation: flap 1.3s ease-in-out infinite alternate }

@keyframes settle { from, 60% { opacity: 0 } }
@keyframes land { from { transform: translate(30px, -40px); opacity: 0 } }
@keyframes clatter { to { transform: rotate(-14deg) } }
@keyframes flap { to { transform: scaleY(-0.5) } }
@keyframes cross {
  from { transform: translate(-70px, 100px) }
  to { transform: translate(710px, 64px) }
}
