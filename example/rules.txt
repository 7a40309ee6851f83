title: Founding meeting of the Larkspur project
chair: Ada Okafor
quorum: more than 1/2
majority: more than 1/2
