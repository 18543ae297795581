region,local,standard
Upper River,mariscador,fisher
Upper River,prático,pilot
Upper River,catraieiro,canoe paddler
Upper River,roceiro,garden plot farmer
Upper River,seringueiro,rubber tapper
Upper River,moço de convés,deckhand
Upper River,rabeteiro,drives a motor canoe
Estuary,mariscador,gathers shellfish
Estuary,catraieiro,ferryman
Estuary,peconheiro,gathers acai
Estuary,calafate,caulker
Estuary,balanceiro,fishmonger
Estuary,moço de convés,deckhand
Lakes,piloto,paddler
Lakes,arpoador,harpooner
Lakes,vaqueiro,herds buffalo
Lakes,farinheiro,toasts flour
