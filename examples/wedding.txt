table Garden: 6 seats, near exit, wheelchair space
table Window: 4 seats, near exit
table Band: 4 seats

household Okafor: Ada Okafor, Ben Okafor, Chi Okafor
household Lee: Grandma Lee, Dan Lee
household Ruiz: Eva Ruiz, Fito Ruiz
guests: Gus, Hana, Ivo, Jo, Kit

together: Gus, Hana, Ivo
together: Jo, Grandma Lee
apart: Ben Okafor, Fito Ruiz
apart: Kit, Gus
needs wheelchair space: Grandma Lee
needs near exit: Chi Okafor
